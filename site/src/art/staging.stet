// Which scene goes with each change.
import ../rules/changes { Change }
import ../rules/events { Event }
import ../rules/world { World }
import ./cast { arvid, child, tove }
import ./pen { Pen }
import ./scenes/closeups
import ./scenes/flight
import ./scenes/landing
import ./scenes/woods
import ./valley { valley }

pub fn draw_change(pen: Pen, change: Change, world: World) {
  match change {
    :event(event) => draw_event(pen, event, world)
    :drift(:flight) => if world.now % 200 == 0 {
      flight.from_afar(pen, world)
    } else {
      flight.in_the_air(pen, world)
    }
    :drift(:pulse) => closeups.heartbeat(pen, world)
    :drift(:growth | :tiny_growth) => woods.measured(pen, world)
    :drift(:season | :light | :orbit) => valley(pen, world)
  }
}

fn draw_event(pen: Pen, event: Event, world: World) {
  match event {
    // The flight.
    :takeoff => flight.takeoff(pen, world, arvid(world))
    :strap_slips => closeups.boot(pen, 0.4, "tik")
    :liv_looks_up => closeups.liv_pouring(pen, world, :glad)
    :heart_beats => closeups.heartbeat(pen, world)
    :strap_caught => closeups.boot(pen, 0.4, "hup!", is_held: true)
    :strap_frays => closeups.boot(pen, 1.0, "tik tik")
    :snowflake_lands | :snowflake_tasted => closeups.meets_snowflake(pen, world)
    :cup_overflows => closeups.overflow(pen)
    :apex => flight.apex(pen, world)
    :sees_the_road => flight.the_road(pen, world)
    :eyes_meet => closeups.eyes_meet(pen, world)
    :liv_looks_down => closeups.liv_pouring(pen, world, :alarmed)
    :rides_the_gust | :gust_passes => flight.gust(pen, world)
    :strap_holds => closeups.boot(pen, 0.0, "CLICK")
    :strap_gives => flight.in_the_air(pen, world)
    :echo => flight.echo(pen, world)
    :flashbulb => landing.flashbulb(pen)
    :hush => landing.crowd(pen, world, :alarmed)

    // Landings, and what follows them.
    :lands | :sets_the_record => landing.telemark(pen, world)
    :tumbles => landing.fall(pen, world, arvid(world), "FLUMP")
    :crashes => landing.fall(pen, world, arvid(world), "KRAK!")
    :spruce_snaps | :sits_up => landing.aftermath(pen, world)
    :crowd_roars => landing.crowd(pen, world, :joyful)
    :liv_runs => landing.liv_runs(pen, world)
    :judges_mark => landing.judges(pen)
    :podium | :champion => landing.podium(pen, world, true)
    :comes_ninth => landing.podium(pen, world, false)
    :comes_last => landing.consolation(pen, world)
    :stretcher => landing.stretcher(pen, world)
    :tove_tries => landing.woodpile_jump(pen, world)
    :tove_flies => flight.takeoff(pen, world, tove(world))
    :tove_falls => landing.fall(pen, world, tove(world), "FLUMP")

    // The spruce.
    :crow_leaves => woods.crow_leaves(pen, world)
    :crow_takes_buckle => woods.crow_takes_buckle(pen, world)
    :buckle_in_the_nest => woods.nest(pen)
    :new_shoots => woods.branch(pen, false)
    :first_cones => woods.branch(pen, true)
    :spruce_heals | :spruce_forks | :spruce_outgrows_him => woods.measured(pen, world)
    :spruce_spared | :spruce_too_crooked => woods.woodcutters(pen, world)
    :spruce_felled => woods.christmas(pen)
    :seedling_rises | :stump_mosses => woods.by_the_stump(pen, world)
    :spruce_falls | :storm_passes => woods.storm(pen, world)
    :nurse_log => woods.nurse_log(pen, world)
    :swallows => woods.swallows(pen, world)
    :lynx => woods.lynx(pen, world)
    else => valley(pen, world)
  }
}
