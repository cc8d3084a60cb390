// Why a plan is refused, in words for the coach. `line` is none if the fault is in the plan as a
// whole.
pub data Mistake { line: Size?, message: Text }
