# Host Placement Draft Merger

An HTTP service where operators edit private drafts of one virtual machine placement plan, and a merge checks everything that a draft relied on. SPEC.md has the brief.
