// Putting another crate on the bench, and taking this one away as a file.
import browser
import json
import widgets/dialog
import widgets/toasts
import ../bench
import ../changes
import ../chosen
import ../rules/crate { Crate }
import ../rules/practice
import ../wording/report
import ./interview

// Undo doesn't outlast a reload, so someone's own work isn't put aside without asking.
pub action switch_to(other: Crate) {
  skip if running

  if practice.has_own_work(bench.crate) {
    is_sure = await dialog.confirm(
      "Replace this crate?",
      detail: "This browser keeps one crate at a time. To keep this one, download it first.",
      accept: "Replace",
      is_destructive: true,
    )
    if not is_sure { return }
  }

  changes.open(other)
  interview.start_over()
}

pub action open(file: File) {
  skip if running

  text = await Files.read_text(file)
  if json.try_decode<Crate>(text else "") is some(other) {
    switch_to(other)
  } else {
    toasts.show("That file isn't a crate from this page.", kind: :error)
  }
}

pub fn download_crate() {
  Files.download(File([json.encode(bench.crate)], "{report.title(bench.crate)}.json"))
}

pub fn download_report() {
  text = report.write(bench.crate, bench.findings, chosen.grouping)
  Files.download(File([text], "{report.title(bench.crate)}.txt"))
}
