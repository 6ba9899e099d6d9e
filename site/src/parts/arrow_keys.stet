// A chart's dots and a heat map's cells are too many to be stops for Tab, so the arrows go to them.
import widgets/list_keys { Axis }

// Where a key leads among `count` items. It's none if the key doesn't move along this axis.
pub fn place_after(key: Str, axis: Axis, current: Size, count: Size) -> Size? {
  list_keys.item_after(try list_keys.move_for(key, axis), current, count, :stop, _ => true)
}
