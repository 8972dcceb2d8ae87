// The maintenance server, which has the parts and their swaps.
import error
import json { Json }
import settings
import web
import ./api { Hours, are_distinct, seconds_of }
import ./forecast { Swap }
import ./parts { Months, Part }
import ./ports { Work }
import ./swaps { EngineId }
import ./units { time_of }

pub type MaintenanceServer { client: web.Client }

pub fn from_settings() -> MaintenanceServer {
  url = settings.url("MAINTENANCE_URL") else fail error.bad_request("MAINTENANCE_URL isn't set")
  has_token = settings.has("MAINTENANCE_TOKEN")
  auth = if has_token { web.bearer_from_env("MAINTENANCE_TOKEN", url) } else { none }
  MaintenanceServer { client: api.client(url, auth) }
}

type PositiveHours = Hours where it > 0

data PartJson is Json {
  serial: Text,
  kind: Text,
  overhauled: Moment,
  work_hours: PositiveHours,
  hour_limit: PositiveHours?,
  month_limit: Months?,
} where hour_limit is not none or month_limit is not none, "the part has no limit"

data PartsJson is Json { parts: List<PartJson> }
  where are_distinct(parts.map(part => part.serial)), "two parts have the same serial"

data SwapJson is Json { at: Moment, ship: Text, engine: Text, removed: Text?, fitted: Text? }
  where removed is not none or fitted is not none, "the swap names no part"

data SwapsJson is Json { swaps: List<SwapJson> }

pub fn MaintenanceServer.parts(self) -> List<Part> {
  api.get<PartsJson>(@client, "/parts").parts.map(part => Part {
    serial: part.serial,
    work: Work { kind: part.kind, length: seconds_of(part.work_hours) },
    overhauled: time_of(part.overhauled),
    hour_limit: part.hour_limit.map(hours => seconds_of(hours)),
    month_limit: part.month_limit,
  })
}

pub fn MaintenanceServer.swaps(self) -> List<Swap> {
  api.get<SwapsJson>(@client, "/swaps").swaps.map(swap => Swap {
    at: time_of(swap.at),
    engine: EngineId { ship: swap.ship, engine: swap.engine },
    removed: swap.removed,
    fitted: swap.fitted,
  })
}
