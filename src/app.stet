// The state of the game, and what the player can do to it. It knows nothing about the screen.
import ./climate { Climate }
import ./ground { Ground, PlotIndex, Work }
import ./sky { Sky }

pub data App { sky: Sky, ground: Ground = Ground {}, cursor: PlotIndex = 7 }

pub fn App.new() -> App { App { sky: Sky.at_dawn(Climate {}, 1) } }

pub fn App.move_left(edit self) { @cursor = (@cursor - 1).floor_mod(ground.plot_count) }

pub fn App.move_right(edit self) { @cursor = (@cursor + 1) % ground.plot_count }

pub fn App.work(edit self, work: Work) { @ground.work_on(@cursor, work) }

pub fn App.tick(edit self) {
  if not @sky.is_dusk() { @sky.step(@ground) }
}
