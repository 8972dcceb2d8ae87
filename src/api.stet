// What the calls to both servers have in common.
import json { Json }
import system
import web
import ./units { Seconds, hour }

// Hours as the servers write them, as in 1250.25.
pub type Hours = Decimal(2) where 0 <= it <= 1_000_000_000

pub fn seconds_of(hours: Hours) -> Seconds { hours.units * (hour / 100) }

pub fn are_distinct(names: [Text]) -> Bool { Set.of(names).size == names.size }

// Every call only reads, so one that fails can simply be made again.
pub fn client(url: Url, auth: web.Auth?) -> web.Client {
  web.Client { site: web.site(url), auth, timeout: 30s, retry: web.Retry { max_attempts: 3 } }
}

// A whole history comes in one response, so its size isn't limited.
pub fn get<T: Json + Owned>(server: web.Client, path: Url) -> T {
  server.request(path, web.Request { max_body: system.no_limit, decompress: true }).parse_json<T>()
}

expect seconds_of(1.25) == 4500
