// Learns how to reshape nested records from a few input and output pairs.

pub module

import ./language/mappings
import ./language/paths
import ./language/values

pub type Value = values.Value
pub type Path = paths.Path
pub type Step = paths.Step

pub type Mapping = mappings.Mapping
pub type Source = mappings.Source
pub type Field = mappings.Field
pub type RunError = mappings.RunError
pub type Problem = mappings.Problem
