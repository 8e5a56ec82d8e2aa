// Finding the markers in a line that arrives in parts. The line's start may have been trimmed by
// the time its end comes, so the scan keeps the few bytes that it needs.
import server/store

const max_marker_bytes = 64

pub type Marker = Text
  where 1 <= it.size <= max_marker_bytes and not it.has('\n'), "must be 1 to 64 bytes on one line"

pub type Markers = List<Marker> where it.size <= 16, "can't have more than 16 markers"

pub type MarkerScan {
  is_found: Bool = false,     // Whether the line has an error marker,
  is_ignored: Bool = false,   // and whether it has an ignore marker.
  last_bytes: List<u8> = [],  // A marker that ends in the next part may start in these.
}

pub MarkerScan is store.Row

pub fn MarkerScan.new() -> MarkerScan { MarkerScan {} }

// Whether the line is an error, going by its bytes so far.
pub fn MarkerScan.is_error(self) -> Bool { @is_found and not @is_ignored }

pub fn MarkerScan.add(edit self, error_markers: [Marker], ignore_markers: [Marker], part: [u8]) {
  if @is_ignored or (@is_found and ignore_markers.is_empty()) { return }

  window = concat([@last_bytes, part])
  @is_found = @is_found or error_markers.any(marker => window.contains(marker))
  @is_ignored = ignore_markers.any(marker => window.contains(marker))
  @last_bytes = copy window.last_items(max_marker_bytes - 1)
}
