// The clipboard, behind a port of the page's own so that a test can have it refuse.

pub port Copying {
  write(text: Str) within forever -> copied | refused
}

pub data BrowserCopying {}

pub BrowserCopying is Copying {
  fn write(self, text: Str) -> Copying.write {
    if await Clipboard.write(text) { :copied } else { :refused }
  }
}
