// Fleets with names as long as real ones, for the tests of how the page is laid out.
import ./files { counts_csv }

// Systems as a real inventory names them. The last has 40 characters.
pub const real_systems: List<Text> = [
  "Windows 11 Enterprise 23H2",
  "Windows 11 Enterprise 24H2",
  "Windows 10 Enterprise LTSC 2021",
  "macOS 15 Sequoia",
  "macOS 14 Sonoma",
  "iPadOS 18",
  "ChromeOS 131",
  "Ubuntu 24.04 LTS",
  "Windows 11 Enterprise multi-session 24H2",
]

// A fleet with one combination for each system, from the largest to the smallest.
pub fn counts_for_systems(systems: [Text]) -> Text {
  rest = "Microsoft Edge 131,Broadcom built-in contact,Remote access VPN"
  counts_csv(
    List.filled_by(systems.size, at => "{systems[at]},{rest},{100 * (systems.size - at)},,,")
  )
}
