// Times the shipping of lines whose long words are nearly all alike, as the files in one folder
// are.
import random
import ./driver { in_hour, merge_all, random_letters, ship, start_in, stop }

const folder = "/srv/storage/production/customer-uploads/documents/invoices/archive/"

// No two of these lines share a template, until they're merged.
fn check_files(data: Setting, before: Str, after: Str) {
  var rng = random.new(1)
  server = start_in(data)
  texts = List.filled_by(23_000, _ => "deleted {before}{random_letters(edit rng, 8)}{after}")
  templates = ship(in_hour(12, texts[..22_000]), within: 10s).map(line => line.template)
  if Set.of(templates).size != Set.of(texts[..22_000]).size { panic("files shared a template") }

  if merge_all(2, 1) != "deleted <*>" { panic("the merge made another pattern") }
  later = ship(in_hour(12, texts[22_000..]), within: 2s)
  if later.any(line => line.template != 1) { panic("a line missed the merged one") }
  stop(server)
}

fn main() {
  check_files("deep", folder, ".pdf")
  check_files("deeper", "{folder.repeat(8).first_bytes(499)}/", ".pdf")
  check_files(
    "middle",
    folder,
    "/original/scanned-copy-for-the-accounts-department/first-page/large.pdf",
  )
}
