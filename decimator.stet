// Turns a weighbridge sensor's fast stream of single bits into a slow series of twenty-bit weights.

pub module

import ./filter/settings

pub type Refusal = settings.Refusal
