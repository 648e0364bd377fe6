// Configs and fakes for the tests of other modules.
import json
import tasks
import unix

// Settings of a builder.
pub const restartable = `"restart_when_behind": true,`
pub const nudged_by_touch = `"nudge": "touch",`

// Settings of a site.
pub const reload = `"follow_ups": {"reload": "reload"},`
pub const short_times = `"quiet": "200ms", "patience": "1s",`

pub data Wording {
  start: List<Text> = ["building"],
  success: List<Text> = ["built"],
  error: List<Text> = ["error"],
}

// A builder whose command is its own name.
pub fn builder(
  name: Str,
  inputs: List<Text> = [],
  more: Str = "",
  wording: Wording = Wording {},
) -> Text {
  messages = "\"start\": {json.encode(wording.start)}, "
    + "\"success\": {json.encode(wording.success)}, \"error\": {json.encode(wording.error)}"
  "\"{name}\": \{\"run\": \"{name}\", {messages}, {more} \"inputs\": {json.encode(inputs)}}"
}

pub fn config_text(builders: [Text], more: Str = "") -> Text {
  "\{{more} \"builders\": \{{builders.join(", ")}}}"
}

// FakeWatch takes a millisecond over every read. Linux only waits if there's nothing to read, so
// this doesn't let that millisecond be canceled.
pub data PromptWatch {}

pub PromptWatch is Watch {
  forward open, add, add_tree, remove, close

  fn read(self, watcher: unix.Watcher) -> Watch.read {
    queued = tasks.uncanceled(2ms, () => Watch.read(watcher))
    if queued is :ok(_) { queued } else { Watch.read(watcher) }
  }
}
