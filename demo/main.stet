// A game's world goes into slow motion, and then stops beneath a menu that runs at normal speed.

import nestedclocks { ClockId, Speed, Time, Timeline }

type Event = footstep | grenade_lands | explosion | menu_opens | cursor_blinks | menu_closes

type Game { timeline: Timeline<Event>, world: ClockId, hero: ClockId }

fn Game.new() -> Game {
  var timeline = Timeline<Event>.new()
  world = timeline.add_clock(timeline.real_clock)
  hero = timeline.add_clock(world, Speed.of(3, 2))
  _ = timeline.set_timer(hero, 1s, :footstep)
  _ = timeline.set_timer(world, 1s, :grenade_lands)
  _ = timeline.set_timer(timeline.real_clock, 2500ms, :menu_opens)
  Game { timeline, world, hero }
}

// The timeline stands at the event's exact due time, even if that's partway through a frame.
fn Game.handle(edit self, event: Event, clock: ClockId) -> Str {
  match event {
    :footstep => {
      _ = @timeline.set_timer(clock, 1s, :footstep)
      "the hero takes a step"
    }
    :grenade_lands => {
      @timeline.set_speed(@world, Speed.of(1, 4))
      @timeline.set_parent(@hero, @timeline.real_clock)
      _ = @timeline.set_timer(@world, 500ms, :explosion)
      "a grenade lands: the world slows, and the hero doesn't"
    }
    :explosion => {
      @timeline.set_speed(@world, Speed.of(1))
      "it explodes: the world is back to full speed"
    }
    :menu_opens => {
      @timeline.set_parent(@hero, @world)
      @timeline.pause(@world)
      menu = @timeline.add_clock(@timeline.real_clock)
      _ = @timeline.set_timer(menu, 400ms, :cursor_blinks)
      _ = @timeline.set_timer(menu, 1s, :menu_closes)
      "the menu opens: the hero rejoins the world, which is paused"
    }
    :cursor_blinks => {
      _ = @timeline.set_timer(clock, 400ms, :cursor_blinks)
      "the cursor blinks"
    }
    :menu_closes => {
      _ = @timeline.remove_clock(clock)
      @timeline.resume(@world)
      "the menu closes"
    }
  }
}

fn main() {
  var game = Game.new()
  Console.print("real    world   event")
  for _ in 0..5 * 60 {
    frame_end = game.timeline.now.add(Time.seconds(1, 60))
    while game.timeline.release_next(frame_end) is some(due) {
      story = game.handle(due.item, due.clock)
      world = game.timeline.reading(game.world)
      Console.print("{due.real_time}".pad_end(8) + "{world}".pad_end(8) + story)
    }
  }
}
