// What the pointer or the focus last came to. Its symbols light up on the pages and in the case, to
// save hunting for them.
import ./session
import ./symbols { Symbol }

pub type Target = mold(Int) | compartment(Symbol)

var target: Target? = none

// The pieces that a click would cast.
pub live preview = pieces_of(@target)

fn pieces_of(pointed: Target?) -> List<Symbol> {
  some(:mold(index)) = pointed else return []
  offer = session.game.offer()
  mold = offer.get(index) else return []
  if session.game.can_cast(mold) { mold.symbols } else { [] }
}

pub fn is_lit(symbol: Symbol) -> Bool { @target == :compartment(symbol) or @preview.has(symbol) }

pub fn enter(entered: Target) { @target = entered }

pub fn leave() { @target = none }
