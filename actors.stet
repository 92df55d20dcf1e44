// A bytecode runtime for many tiny processes that share nothing. They pick messages from their
// mailboxes by pattern, and hear when others die.

pub module

import ./core/values

pub type Value = values.Value
pub type Tuple = values.Tuple
pub type Pid = values.Pid
pub type Ref = values.Ref
