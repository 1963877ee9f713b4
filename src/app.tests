// Plays a level that the menu doesn't have, in place of the evening that's chosen.
pub fn play_instead(edit app: App, level: Level) {
  app.game = Evening.new(level)
  app.stage = play_or_tally(app.game)
}
