// Follows a live performance along a known script.

pub module

import ./src/script as scripts

pub type Script<Symbol: Owned> = scripts.Script<Symbol>
pub type ScriptError = scripts.ScriptError
