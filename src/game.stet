// The built-in game, which is assembled when this program is built.
import ./program { Program, assemble }

const source: Str = embed "game.asm"

pub const game: Program = assemble(source) catch e { panic("game.asm:{e.number}: {e.problem}") }
