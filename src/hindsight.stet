// What the bridges really do, once all of a scenario's orders have been carried out.
import ./bridge { Bridge }
import ./scenario { Scenario }
import ./spans { Span }

// Bridges that announced at midnight just what they'd really do. The simulation's own won't serve,
// even at the end of the day, since a cancellation erases the part of an opening that did happen.
pub fn real_bridges(scenario: Scenario) -> List<Bridge> {
  var spans = Map<(Size, Text), Span>()
  for event in scenario.events {
    opening = (event.bridge, event.opening)
    match event.order {
      :announce(start, end) => spans[opening] = Span { start, end }
      :extend(end) | :shorten(end) => spans[opening].end = end
      :cancel => spans[opening].end = event.time
    }
  }

  var bridges = List.filled_by(scenario.city.bridges.size, number => Bridge.new(number, []))
  for (bridge, name), span in spans {
    if span.end <= span.start { continue }  // It was canceled before it began.
    bridges[bridge].carry_out(name, :announce(span.start, span.end), 0) catch _ {
      panic("a bridge accepts any new opening at midnight")
    }
  }

  bridges
}
