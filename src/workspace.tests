import system { FakeDisk }
import ./ledger { JobDay }
import ./samples { feb }

with Fs, Disk, FileInfo, FileControl = FakeDisk.new()

const run = RunId { day: JobDay { job: "rate", date: feb(22) }, number: 1 }

// To blame the run would be to record a success as a failure, and have someone run it again.
test "trouble with the disk on opening an output isn't the run's failure" {
  trouble = each<system.FsError>(:other, :too_many, :busy)
  Fs.files["state/runs/rate/2027-02-22/1/outputs/rated"] =
    copy "HDR|rated|2027-02-22\nTRL|0\n".bytes
  Disk.open.answer_next(:failed(trouble))
  expect collect(run, ["rated"]) fails io.Error { reason: trouble, .. }
  expect collect(run, ["rated"]).has("rated")
}
