// What staff have found since a manager last decided.
import ../../src/recalls { Event }

// Every dialog that would answer these has to list them, since it covers the screen's own list.
pub view Findings(findings: [Event]) {
  for i, finding in findings key i {
    <p class="alert warning finding">
      <span>"{finding.author} found: " <q>{finding.text}</q></span>
    </p>
  }
}
