// Lays out a record's fields to scale, in rows of fixed width under a numbered ruler.

pub module

import ./src/field

pub type Field = field.Field
pub type Name = field.Name
pub type Problem = field.Problem
pub type FieldId = field.FieldId
