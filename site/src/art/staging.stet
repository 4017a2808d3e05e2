// Which scene goes with each change.
import ../rules/changes { Change }
import ../rules/events { Event }
import ../rules/world { World }
import ./cast { arvid, child, dentist, liv, tove }
import ./colors { frost }
import ./pen { Pen }
import ./scenes/afterward
import ./scenes/closeups
import ./scenes/courtship
import ./scenes/flight
import ./scenes/landing
import ./scenes/papers
import ./scenes/rooms
import ./scenes/village
import ./scenes/woods
import ./valley { valley }

pub fn draw_change(pen: Pen, change: Change, world: World) {
  match change {
    :event(event) => draw_event(pen, event, world)
    // A run of blinks in the air cuts between a far view and a near one.
    :drift(:flight) => if world.now % 200 == 0 {
      flight.from_afar(pen, world)
    } else {
      flight.in_the_air(pen, world)
    }
    :drift(:pulse) => closeups.heartbeat(pen, world)
    :drift(:growth | :tiny_growth) => woods.measured(pen, world)
    :drift(:season | :light | :orbit) => valley(pen, world)
  }
}

fn draw_event(pen: Pen, event: Event, world: World) {
  match event {
    // The flight.
    :takeoff => flight.takeoff(pen, world, arvid(world))
    :strap_slips => closeups.boot(pen, 0.4, "tik")
    :liv_looks_up => closeups.liv_pouring(pen, world, :glad)
    :heart_beats => closeups.heartbeat(pen, world)
    :strap_caught => closeups.boot(pen, 0.4, "hup!", is_held: true)
    :strap_frays => closeups.boot(pen, 1.0, "tik tik")
    :snowflake_lands | :snowflake_tasted => closeups.meets_snowflake(pen, world)
    :cup_overflows => closeups.overflow(pen)
    :apex => flight.apex(pen, world)
    :sees_the_road => flight.the_road(pen, world)
    :eyes_meet => closeups.eyes_meet(pen, world)
    :liv_looks_down => closeups.liv_pouring(pen, world, :alarmed)
    :rides_the_gust | :gust_passes => flight.gust(pen, world)
    :strap_holds => closeups.boot(pen, 0.0, "CLICK")
    :strap_gives => flight.in_the_air(pen, world)
    :echo => flight.echo(pen, world)
    :flashbulb => landing.flashbulb(pen)
    :hush => landing.crowd(pen, world, :alarmed)

    // Landings, and what follows them.
    :lands | :sets_the_record => landing.telemark(pen, world)
    :tumbles => landing.fall(pen, world, arvid(world), "FLUMP")
    :crashes => landing.fall(pen, world, arvid(world), "KRAK!")
    :spruce_snaps | :sits_up => landing.aftermath(pen, world)
    :crowd_roars => landing.crowd(pen, world, :joyful)
    :liv_runs => landing.liv_runs(pen, world)
    :judges_mark => landing.judges(pen)
    :podium | :champion => landing.podium(pen, world, true)
    :comes_ninth => landing.podium(pen, world, false)
    :comes_last => landing.consolation(pen, world)
    :stretcher => landing.stretcher(pen, world)
    :tove_tries => landing.woodpile_jump(pen, world)
    :tove_flies => flight.takeoff(pen, world, tove(world))
    :tove_falls => landing.fall(pen, world, tove(world), "FLUMP")

    // The spruce.
    :crow_leaves => woods.crow_leaves(pen, world)
    :crow_takes_buckle => woods.crow_takes_buckle(pen, world)
    :buckle_in_the_nest => woods.nest(pen)
    :new_shoots => woods.branch(pen, false)
    :first_cones => woods.branch(pen, true)
    :spruce_heals | :spruce_forks | :spruce_outgrows_him => woods.measured(pen, world)
    :spruce_spared | :spruce_too_crooked => woods.woodcutters(pen, world)
    :spruce_felled => woods.christmas(pen)
    :seedling_rises | :stump_mosses => woods.by_the_stump(pen, world)
    :spruce_falls | :storm_passes => woods.storm(pen, world)
    :nurse_log => woods.nurse_log(pen, world)
    :swallows => woods.swallows(pen, world)
    :lynx => woods.lynx(pen, world)

    // The courtship, and the family.
    :dance | :dentist_dances => rooms.dance(pen, world)
    :bedside_dance | :heart_mended => rooms.ward(pen, world)
    :northern_lights => courtship.under_the_lights(pen, world)
    :farewell | :train_leaves | :never_asks => courtship.departure(pen, world)
    :letter_answered => papers.her_letter(pen)
    :letter_unsent => papers.his_letter(pen)
    :liv_returns => courtship.arrival(pen, world, 1)
    :liv_comes_home => courtship.arrival(pen, world, 11)
    :liv_stays_south => papers.postcard(pen)
    :engaged => courtship.proposal(pen, world, arvid(world), liv(world))
    :liv_proposes => courtship.proposal(pen, world, liv(world), arvid(world))
    :wedding => courtship.wedding(pen, world, arvid(world))
    :marries_the_dentist => courtship.wedding(pen, world, dentist())
    :tove_is_born => rooms.new_baby(pen, world, liv(world))
    :birth_notice => papers.birth_notice(pen)
    :grandchild => rooms.new_baby(pen, world, tove(world))
    :marriage_deepens | :golden_wedding => rooms.kitchen(pen, world, :joyful)
    :quiet_table => rooms.kitchen(pen, world, :calm)
    :liv_leaves => rooms.kitchen(pen, world, :sad)
    :tove_quits => village.skis_for_sale(pen, world)
    :late_love => courtship.doorstep(pen, world)
    :nod_in_the_street => courtship.street(pen, world)

    // The rest of his life.
    :buckle_found => afterward.digging(pen, world, arvid(world))
    :strap_on_a_nail => rooms.strap_on_wood(pen, false)
    :strap_holds_the_gate => rooms.strap_on_wood(pen, true)
    :lies_awake | :dies_old => rooms.bedroom(pen, world)
    :front_page => papers.front_page(pen, world)
    :back_page => papers.back_page(pen)
    :team_writes => papers.contract(pen)
    :joins_the_team => flight.takeoff(pen, world, arvid(world))
    :walks_again => village.walk(pen, world, :joyful)
    :limps => village.walk(pen, world, :sad)
    :sawmill => village.sawmill(pen, world)
    :dog_stays | :retires => village.bench(pen, world)
    :gray_hair => closeups.portrait(pen, arvid(world).bareheaded(), :alarmed, frost)
    :paints_the_view => village.easel(pen, world)

    // The hill.
    :thaw => village.thaw(pen, world)
    :floodlights => village.floodlit(pen, world)
    :hill_rebuilt => village.rebuilding(pen, world)
    :hill_closes => village.closed_hill(pen, world)
    :ramp_falls | :spruce_towers | :snow_fails => valley(pen, world)
    :forest | :meadow | :unmarked_snow => valley(pen, world)

    // The end, and what comes after.
    :heart_stops => afterward.last_step(pen, world)
    :last_look => afterward.last_look(pen, world)
    :liv_dies => afterward.livs_grave(pen, world)
    :coffee_custom | :stone_mosses | :forgotten => afterward.arvids_grave(pen, world)
    :legend => afterward.legend(pen)
    :buckle_in_a_museum => rooms.museum(pen)
    :buckle_unearthed => afterward.digging(pen, world, child())
    :buckle_rusts => afterward.underground(pen, world)
    :fiddle => rooms.fiddle(pen)
    :waltz_returns => afterward.humming(pen, world)
    :snow_returns => afterward.first_snow(pen, world)
    :child_flies => afterward.new_jumper(pen, world)
  }
}
