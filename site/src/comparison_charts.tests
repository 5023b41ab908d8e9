import test_tabs { BoundingBox, BrowserTab, css }
import ./testing/clinic { open_clinic }
import ./testing/long_names { counts_for_systems, real_systems }
import ./testing/page { choose_file, choose_fleet, open_counts }

with test_tabs

// Each row of a chart, as its name, its share of the pilot and its share of the fleet.
fn chart(tab: BrowserTab, facet: Str) -> List<Text> {
  parts = tab.texts(css("[data-facet={facet}] :is(.name, .share)"))
  parts.chunks(3).map(row => row.join(" "))
}

fn choose_row(tab: BrowserTab, value: Str) { tab.click(css(".chart-row .name", text: value)) }

test "each chart sets the share of testers against the share of devices" {
  tab = open_clinic()
  expect chart(tab, "system") == ["Win 87% 74%", "Mac 13% 25%", "Pad none 1%"]
  expect chart(tab, "browser") == ["Edge 87% 85%", "Safari 13% 15%"]
  expect chart(tab, "reader") == ["Slot 83% 54%", "USB 17% 45%", "Sled none 1%"]
  expect chart(tab, "task") == ["Desk 100% 84%", "Counter none 16%"]
}

test "the bars are as long as their figures say" {
  tab = open_clinic()
  for (part, width) in [
    (".pilot", "86.67%"), ("[data-standing=strong]", "50%"), ("[data-standing=thin]", "20%"),
    ("[data-standing=unknown]", "4%"),
  ] {
    bar = css("[data-facet=system] .chart-row:first-child {part}")
    expect tab.attribute(bar, "style") == "width: {width};"
  }
}

test "choosing a row narrows the other charts and the map" {
  tab = open_clinic()
  choose_row(tab, "USB")
  expect chart(tab, "system") == ["Win 20% 44%", "Mac 80% 56%", "Pad none none"]
  expect chart(tab, "reader") == ["Slot 83% 54%", "USB 17% 45%", "Sled none 1%"]
  windows = "[data-facet=system] .chart-row:first-child"
  expect tab.attribute(css("{windows} .pilot"), "style") == "width: 20%;"
  expect tab.attribute(css("{windows} [data-standing=thin]"), "style") == "width: 44.44%;"
  expect tab.count(css(".tile:not(.faded)")) == 3
  expect tab.is_visible("USB: 90 devices, 5 testers, 1 failed. 33% of the devices are unknown.")

  choose_row(tab, "Sled")
  choose_row(tab, "Counter")
  expect tab.is_visible(
    "USB or Sled · Counter: 32 devices, no testers. 100% of the devices are unknown."
  )
  expect chart(tab, "system") == ["Win none none", "Mac none 94%", "Pad none 6%"]

  choose_row(tab, "USB")
  expect tab.count(css(".tile:not(.faded)")) == 1
  tab.click("Show everyone")
  expect tab.count(css(".tile:not(.faded)")) == 6
}

test "a selection can match nothing, and doesn't outlive its fleet" {
  tab = open_clinic()
  choose_row(tab, "Pad")
  choose_row(tab, "Edge")
  expect tab.is_visible("Pad · Edge: no devices")

  choose_fleet(tab, "Harbor City staff")
  expect tab.count(css(".tile:not(.faded)")) == 41 and not tab.is_visible("Show everyone")
}

test "real names can be read whole, on a laptop and on a phone" {
  tab = open_counts(counts_for_systems(real_systems))
  tab.resize(each(1440, 390), 900)
  for name in tab.texts(css(".chart-row .name")) {
    expect not tab.overflows_horizontally(css(".chart-row .name", text: name))
  }
}

test "a chart says that it has a ninth system, which can be read and chosen" {
  tab = open_counts(counts_for_systems(real_systems))
  tab.resize(each(1440, 390), 900)
  expect tab.texts(css(".chart .more")) == ["Show 2 more"]
  tab.click(css(".chart .more"))
  expect tab.texts(css("[data-facet=system] .name")) == real_systems
  expect not tab.overflows_horizontally(css(".chart-row .name", text: real_systems[8]))

  choose_row(tab, real_systems[8])
  expect tab.texts(css("tbody td:first-child")) == [real_systems[8]]
}

fn is_inside(inner: BoundingBox, outer: BoundingBox) -> Bool {
  outer.x <= inner.x + 0.5
    and inner.x + inner.width <= outer.x + outer.width + 0.5
    and outer.y <= inner.y + 0.5
    and inner.y + inner.height <= outer.y + outer.height + 0.5
}

test "whatever the names and the screen, each row is whole, or is counted among those not shown" {
  set_time_limit(120s)
  (stem, count) = each(
    ("Win ", 7),
    ("W".repeat(12), 8),
    ("W".repeat(38), 3),
    ("WWWWWWWWWW ".repeat(3), 12),
    ("身".repeat(38), 2),
  )
  systems = List.filled_by(count, at => "{stem}{at.zero_pad(2)}")
  tab = open_counts(counts_for_systems(systems))
  for width in [320, 800, 1200] {
    tab.resize(width, 900)
    list = tab.bounding_box(css("[data-facet=system] .rows"))
    names = tab.bounding_boxes(css("[data-facet=system] .name"))
    bars = tab.bounding_boxes(css("[data-facet=system] .bar"))
    for at, name in names {
      expect is_inside(name, list) and not bars.any(bar => bar.overlaps(name))
      expect not tab.overflows_horizontally(css(".chart-row .name", text: systems[at]))
    }

    expect bars.all(bar => bar.width == bars[0].width)
    left_out = count - names.size
    expect tab.texts(css(".chart .more"))
      == if left_out > 0 { ["Show {left_out} more"] } else { [] }
  }
}

test "folding a chart keeps a chosen row and its button in view, and a new fleet starts folded" {
  systems = List.filled_by(60, at => "System {at}")
  tab = open_counts(counts_for_systems(systems))
  tab.resize(390, 800)
  tab.click("Show 53 more")
  choose_row(tab, "System 59")
  tab.click("Show fewer")
  expect tab.texts(css("[data-facet=system] .name")) == systems[..7] + ["System 59"]
  expect 0.0 <= tab.bounding_box("Show 52 more").y < 800.0

  tab.click("Show 52 more")
  tab.click("Open a file")
  choose_file(tab, "counts.csv", counts_for_systems(systems))
  expect tab.is_visible("Show 53 more")
}
