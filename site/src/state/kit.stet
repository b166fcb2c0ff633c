// The tool that the maker has picked up, and how it's set.
import ../rules/supplies { Gauge, Patch, Thread }

pub table Tool | label: Str | hint: Str {
  zipper       | "Zipper"   | "Pull a slider, or draw a stroke to sew a zipper of your own."
  yarn         | "Yarn"     | "Draw on any cloth that you can see, even inside an open zipper."
  patch        | "Patch"    | "Press on the cloth to sew on a patch."
  words        | "Words"    | "Type a few words, then press on the cloth to embroider them."
  message      | "Message"  | "Type your message, and it's fitted to where your friend will see it."
  unpick       | "Unpick"   | "Press on a zipper, a drawing or the message to take it out."
}

pub var tool = Tool.zipper
pub var thread = Thread.rose
pub var gauge = Gauge.medium
pub var patch = Patch.heart
pub var phrase = ""

pub fn pick_tool(tool: Tool) { @tool = tool }
pub fn pick_thread(thread: Thread) { @thread = thread }
pub fn pick_gauge(gauge: Gauge) { @gauge = gauge }
pub fn pick_patch(patch: Patch) { @patch = patch }
pub fn write(phrase: Str) { @phrase = phrase }
