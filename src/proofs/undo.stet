// Nothing calls this. It's here to be proved.
part of app

// Straight after a change, an undo leaves every piece and the cash exactly as they were before it,
// with the cursor where it was made.
pub fn is_undone_exactly(take game: App, command: Command) -> Bool {
  claim result

  (tiles, cash, cursor) = (copy game.works.floor.tiles, game.works.cash, game.selected())
  spec layout = game.works.layout()
  game.obey(command)
  is_change = any spot, tile in game.works.floor.tiles {
    tile.piece != tiles[spot].piece or tile.facing != tiles[spot].facing
  }

  if command is :undo or not is_change { return true }
  prove game.works.layout() != layout
  game.obey(:undo)
  prove game.works.layout() == layout

  game.works.cash == cash and game.cursor == cursor and every spot, tile in game.works.floor.tiles {
    tile.piece == tiles[spot].piece and tile.facing == tiles[spot].facing
  }
}
