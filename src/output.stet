// What the server says on one connection. Claims about a conversation are about its `lines`.
import ./wire { Line }

pub type Output {
  pub readonly unsent: Text = "",
  pub readonly lines: ProofOnly<List<Line>> = proof_only([]),  // all that have been added
}

pub fn Output.new() -> Output {
  claim result.unsent == "" and result.lines == []

  Output {}
}

pub fn Output.add(edit self, line: Line) {
  claim @lines == old @lines + [line]
  claim @unsent == old @unsent + line.text()

  @unsent.add(line.text())
  @lines = proof_only(@lines + [line])
}

pub fn Output.mark_sent(edit self) {
  claim @unsent == "" and @lines == old @lines

  @unsent.clear()
}
