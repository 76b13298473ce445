# Notes

## Open questions about the spec
- **How is a folder marked as one observation?** The spec doesn't say. Here it's marked by holding an entry named `.observation`, and `--marker` chooses another name.
- **What if a folder is marked after the survey, and a boundary is already inside it?** Moving the boundary would lose files whenever one node lists before the mark and its neighbor after it. So the nodes with such a boundary refuse to list, and ask for a new survey.
- **What does opening an entry cost?** The spec gives no figure. Here it costs as much as reading 1 MiB, which is a millisecond at a gigabyte a second, and `--open-cost` changes that.

## Rules that must always hold
1. Every path belongs to exactly one node, even one that's created after the survey.
2. No other way of cutting the ordered paths has a lighter heaviest share.
3. An observation is never split between nodes.
4. A node lists everything in its share and nothing else, or says that it couldn't.
5. A node never opens a folder that can't hold a path of its share.
6. Paths are ordered component by component as raw bytes, whatever the language settings.
7. Surveying and listing never change the tree, and never follow a link out of it.
