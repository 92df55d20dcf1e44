// A bytecode runtime for many tiny processes that share nothing. They pick messages from their
// mailboxes by pattern, and hear when others die.

pub module

import ./core/builder
import ./core/bytecode
import ./core/runtime
import ./core/values

pub type Runtime = runtime.Runtime
pub type Budget = runtime.Budget
pub type Mail = runtime.Mail
pub type WrongArgumentCount = runtime.WrongArgumentCount

pub type Value = values.Value
pub type Tuple = values.Tuple
pub type Pid = values.Pid
pub type Ref = values.Ref

pub type Builder = builder.Builder
pub type BuildError = builder.BuildError
pub type Clause = builder.Clause
pub type Expr = builder.Expr
pub type Label = builder.Label
pub type Pattern = bytecode.Pattern
pub type Register = bytecode.Register
pub type Relation = bytecode.Relation
pub type Program = bytecode.Program
