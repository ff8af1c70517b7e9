import system { FakeDisk }

with Fs, Disk, FileInfo, FileControl = FakeDisk.new()

type Kept = Size where 1 <= it <= 8
type Step = add(List<u8>) | flush

test "the log has the start and the end of the output, however that's cut up" (
  kept: Kept,
  steps: List<Step>,
) {
  var log = OutputLog.new(io.create_new("log", replacing: none), kept), printed = List<u8>()
  for step in steps + [Step.flush] {
    match step {
      :add(piece) => {
        log.add(piece)
        printed.extend(piece)
        expect io.read("log").starts_with(printed.first_items(kept))
        expect io.read("log").size <= 2 * kept + "\n[bytes left out: {printed.size}]\n".size
      }
      :flush => {
        log.flush()
        expect io.read("log")
          == if printed.size <= 2 * kept {
            printed
          } else {
            gap = "\n[bytes left out: {printed[kept..printed.size - kept].size}]\n"
            concat([printed[..kept], gap, printed.last_items(kept)])
          }
      }
    }
  }
}
