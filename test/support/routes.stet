// What the tests and test/internet.stet both use. A script can't import a .tests file.

import addr { Net }
import netlabels { Builder, Table }

// README.md gives this limit for an overlay of two tables of a million routes.
pub const usual_limit = 25_000_000

pub data Route { prefix: Net, record: Text }

pub fn builder_of(routes: [Route]) -> Builder {
  var builder = Builder.new()
  for route in routes { builder.add(route.prefix, route.record) }
  builder
}

pub fn build(routes: [Route]) -> Table { builder_of(routes).build() }
