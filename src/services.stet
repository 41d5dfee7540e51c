// The evidence: each service, and what each of its probes reported.
import ./contracts { Contract }
import ./series { Series }

pub data Check { probe: Text, series: Series }

// A service with no contract isn't judged.
pub data Service { name: Text, checks: List<Check>, contract: Contract? = none }

// One of a probe's checks, with the service that it checks.
pub data OwnCheck { service: read Service, series: read Series }

pub spec fn checks_by(services: [Service], probe: Str) -> [OwnCheck] {
  services.flat_map(service => {
    service.checks
      .filter(check => check.probe == probe)
      .map(check => OwnCheck { service, series: check.series })
  })
}

pub fn own_checks(services: [Service], probe: Str) -> List<OwnCheck> {
  claim result == checks_by(services, probe)

  var own = List<OwnCheck>()
  for service in services {
    for check in service.checks {
      if check.probe == probe { own.push(OwnCheck { service, series: check.series }) }
    }
  }

  own
}
