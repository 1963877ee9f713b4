// Which evening is being played. This module knows nothing about the terminal.
import ./evening { Evening, Level }
import ./levels

pub data App { level_index: Size, game: Evening }

pub fn App.new() -> App { App { level_index: 0, game: Evening.new(levels.all[0]) } }

pub fn App.level(self) -> Level { levels.all[@level_index] }

pub fn App.restart(edit self) { @game = Evening.new(@level()) }

pub fn App.next_evening(edit self) {
  @level_index = (@level_index + 1) % levels.all.size
  @restart()
}
