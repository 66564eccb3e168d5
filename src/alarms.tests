expect is_alarm("Failed!") and not is_alarm("...failed")
expect inside("WARNING:root:failed/FAILED") == ["failed", "warning"]
expect inside("\u{1b}[1;31merror\u{1b}[0m") == ["error"]
expect inside("terror.errors.3err7.merr").is_empty()
