// Who is in a class's own room, by the register.
import ../../src/register { RegisterRow, Sheet }

pub fn who_is_in_classroom(sheet: Sheet) -> List<RegisterRow> {
  sheet.rows.filter(row => row.whereabouts is :here(_) and not row.is_in_side_room)
}
