// The input to each level of a layout.
import ./trace { Width }

// Where one accessor went in a record. `accessor` is its position in its group. The offsets count
// from the start of the record, and are strictly increasing.
pub data Track { accessor: Size, width: Width, offsets: List<Size> }
