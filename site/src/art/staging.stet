// Which scene goes with each change.
import ../rules/changes { Change }
import ../rules/events { Event }
import ../rules/world { World }
import ./cast { arvid }
import ./pen { Pen }
import ./scenes/closeups
import ./scenes/flight
import ./valley { valley }

pub fn draw_change(pen: Pen, change: Change, world: World) {
  match change {
    :event(event) => draw_event(pen, event, world)
    :drift(:flight) => if world.now % 200 == 0 {
      flight.from_afar(pen, world)
    } else {
      flight.in_the_air(pen, world)
    }
    :drift(:pulse) => closeups.heartbeat(pen, world)
    :drift(_) => valley(pen, world)
  }
}

fn draw_event(pen: Pen, event: Event, world: World) {
  match event {
    // The flight.
    :takeoff => flight.takeoff(pen, world, arvid(world))
    :strap_slips => closeups.boot(pen, 0.4, "tik")
    :liv_looks_up => closeups.liv_pouring(pen, world, :glad)
    :heart_beats => closeups.heartbeat(pen, world)
    :strap_caught => closeups.boot(pen, 0.4, "hup!", is_held: true)
    :strap_frays => closeups.boot(pen, 1.0, "tik tik")
    :snowflake_lands | :snowflake_tasted => closeups.meets_snowflake(pen, world)
    :cup_overflows => closeups.overflow(pen)
    :apex => flight.apex(pen, world)
    :sees_the_road => flight.the_road(pen, world)
    :eyes_meet => closeups.eyes_meet(pen, world)
    :liv_looks_down => closeups.liv_pouring(pen, world, :alarmed)
    :rides_the_gust | :gust_passes => flight.gust(pen, world)
    :strap_holds => closeups.boot(pen, 0.0, "CLICK")
    :strap_gives => flight.in_the_air(pen, world)
    :echo => flight.echo(pen, world)
    else => valley(pen, world)
  }
}
