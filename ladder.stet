// Learns which repair to try first for each symptom, from what actually cured it.

pub module

import ./src/policy

pub type Policy = policy.Policy
pub type Remedy = policy.Remedy
pub type RateLimit = policy.RateLimit
pub type PolicyError = policy.PolicyError
