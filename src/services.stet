// The evidence: each service, and what each of its probes reported.
import ./series { Series }

pub data Check { probe: Text, series: Series }
pub data Service { name: Text, checks: List<Check> }
