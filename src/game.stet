// The built-in game, which is assembled when this program is built. It's run by the hand-made
// translation in translation/, which has to follow any edit for it to stay fast.
import ./program { Program, assemble }

const source: Str = embed "game.asm"

pub const game: Program = assemble(source) catch e { panic("game.asm:{e.number}: {e.problem}") }
