// Notices an upload that isn't a raw capture.
