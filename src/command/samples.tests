// The tables and lines that the tests of the command share.

pub const example_table: [u8] = embed "../../examples/meters.txt"
pub const example_poem: [u8] = embed "../../examples/ghalib.txt"
pub const small_table = "meter A: == / - / (-)\nmeter B: =- | -- / -\n"
pub const khafif_table = "meter Khafīf: =-== | --== / -=-= / == | --= / (-)\n"
pub const khafif_and_ramal = khafif_table + "meter Ramal: =-== / =-== / =-== / =-= / (-)"

// Ghalib's first couplet, which is in Khafif, and its second line with the `d-` lost.
pub const first_line = "di- le~ nā= dāñ= tu- jhe~ hu- ā~ kyā= hai~"
pub const second_line = "ā= khi- ris= dar= d- kī~ da- vā= kyā= hai~"
pub const slipped_line = "ā= khi- ris= dar= kī~ da- vā= kyā= hai~"
