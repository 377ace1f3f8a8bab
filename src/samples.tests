// Small pages from the owner's cases. Each is named for its label, so p2_r1 is page 2, revision 1.
// None has enough shading to take another.

const usual_header = "P4\n32 24\n"

// The rest of its rows are a run of "@".
fn sample(first_rows: Str) -> List<u8> { concat([usual_header, first_rows.pad_end(96, '@')]) }

pub const p0_r0 = sample("@JII@OKJIJENEFCAL@@@@@@@@H")
pub const p1_r0 = sample("GONHNIKB@HOLMBF@D@@@@H")
pub const p1_r1 = sample("BGLMH@AJFLHB@JB@HD@@@H")
pub const p1_r2 = sample("F@ODDLAHLHJBMFE@@D@@@H")
pub const p1_r9 = sample("FFOHBKCDDLOJEFBAH@@@@H")
pub const p1_r10 = sample("BALANGCFNHMJHJEA@@@@@H")
pub const p2_r0 = sample("DLNDGMI@@GJDAJC@D")
pub const p2_r1 = sample("ADLAADCHFCMJLBG@HD")
pub const p2_r2 = sample("ECOHMHCJLGOJAN@@@D")
pub const p2_r3 = sample("@KMMKAIBJCHDLFD@L")
pub const p2_r4 = sample("@NMHOBKFFGEHDFD@@@@@@@@@@H")
pub const p2_r5 = sample("EFOMIKAN@CBFIN@@LD@@@@@@@H")
pub const p3_r1 = sample("FAK@OBC@OAGHDFBA@D@@@H@@@H")
pub const p3_r2 = sample("BFHICNCBEEEHIJEAHD@@@H@@@H")
pub const p5_r1 = sample("FBC@ND@BMLEHDFB@@@@@@@@@@H")
pub const p5_r2 = sample("BE@IBH@@GHGHIJE@H@@@@@@@@H")
pub const p5_r4 = sample("GHBI@BHLMHMJLBA@HD")
pub const p6_r1 = sample("EACLG@B@MC@@HNG@@@@@@H@@@H")
pub const p6_r2 = sample("AF@EKLBBGGB@EB@@H@@@@H@@@H")
pub const p7_r1 = sample("BDDMIFBHDAJB@JBAH")
pub const p7_r2 = sample("FCGDEJBJNEHBMFEA")
pub const p12_r3 = sample("DLFDDMJJCDBBDFF@@@@@@H")
pub const p13_r2 = sample("FAC@LB@JLBONAJGADD@@@@@@@H")
pub const p1000_r65535 = sample("LLJCB@ALIAFFDNCADDA")
pub const unlabeled = sample("")

// Each has the label of its namesake, and other pixels.
pub const p2_r3_redrawn = sample("@KOLK@IJJCHDDFD@L".pad_end(92, '@') + "`")
pub const p13_r2_redrawn = sample("FAAALC@BLBONIJGADD@@@@@@@H".pad_end(92, '@') + "`")

// This has the pixels of its namesake, in a longer file.
pub const p2_r1_again = with_header(p2_r1, "P4 # again\n32 24\n")

pub fn with_header(page: [u8], header: Str) -> List<u8> {
  concat([header, page[usual_header.size..]])
}

// One stray pixel costs the page its label.
pub fn with_speck(page: [u8]) -> List<u8> { concat([page[..page.size - 1], "A"]) }
