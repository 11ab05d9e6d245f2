import ./lane { MarkSample, StretchSample }

pub view Legend(on.help) {
  <footer class="legend">
    <span><MarkSample kind="tray"/>"Tray sorted"</span>
    <span><MarkSample kind="late-tray"/>"Too late for its van"</span>
    <span><StretchSample kind="street"/>"Real day, then projected"</span>
    <span><StretchSample kind="trial-trip"/>"If held"</span>
    <span><StretchSample kind="overtime"/>"Overtime"</span>
    <span><MarkSample kind="collected"/>"Collection"</span>
    <span><MarkSample kind="missed"/>"Missed"</span>
    <button class="link" on.click={on.help()}>"How it works"</button>
  </footer>
}
