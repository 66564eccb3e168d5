# Log Pattern Counter

An HTTP service that learns templates from raw log lines, and reports which kinds of message are new,
surging or missing after a release.
