// Learns how to reshape nested records from a few input and output pairs.

pub module

import ./language/paths
import ./language/values

pub type Value = values.Value
pub type Path = paths.Path
pub type Step = paths.Step
