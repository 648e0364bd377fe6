{
  "builders": {
    "styles": {
      "run": "./toy-builder source.txt styles.txt",
      "start": ["Compiling"], "success": ["Wrote *.txt"], "error": ["Error:"],
      "sources": ["source.txt"],
      "nudge": "touch source.txt"
    },
    "pages": {
      "run": "./toy-builder styles.txt site.txt",
      "start": ["Compiling"], "success": ["Wrote *.txt"], "error": ["Error:"],
      "inputs": ["styles"],
      "sources": ["styles.txt"],
      "nudge": "touch styles.txt"
    }
  },
  "follow_ups": { "reload": "echo reloading the browser" }
}
