// The tool that the maker has picked up, and how it's set.
import ../rules/supplies { Thread }

pub table Tool | label: Str | hint: Str {
  zipper       | "Zipper"   | "Pull a slider, or draw a stroke to sew a zipper of your own."
}

pub var tool = Tool.zipper
pub var thread = Thread.rose

pub fn pick_tool(tool: Tool) { @tool = tool }
pub fn pick_thread(thread: Thread) { @thread = thread }
