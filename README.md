# A salary guide with evidence

An HTTP service that drafts and releases a job board's salary guide.
