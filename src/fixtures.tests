// Configs for the tests of other modules.
import json

// A builder whose command is its own name.
pub fn builder(name: Str, inputs: List<Text> = [], more: Str = "") -> Text {
  messages = `"start": ["building"], "success": ["built"], "error": ["error"]`
  "\"{name}\": \{\"run\": \"{name}\", {messages}, {more} \"inputs\": {json.encode(inputs)}}"
}

pub fn config_text(builders: [Text], more: Str = "") -> Text {
  "\{{more} \"builders\": \{{builders.join(", ")}}}"
}
