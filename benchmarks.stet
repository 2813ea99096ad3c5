// Fetches benchmark heights of record, and carries them to the day of observation.

pub module

import ./carry
import ./record

pub type Name = record.Name
pub type Height = record.Height
pub type HeightSigma = record.HeightSigma
pub type Rate = record.Rate
pub type RateSigma = record.RateSigma
pub type Record = record.Record
pub type Field = record.Field
pub type ParseError = record.ParseError
pub type Carried = carry.Carried
