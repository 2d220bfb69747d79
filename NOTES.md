# Notes

## Open questions about the spec
- **What happens at the start of the recording?** The spec wants starts that begin at zero, and the
  same window sum at every sample. If the first chunk began at the first sample, fewer windows would
  overlap the early samples than the rest, and a window that begins with 0 would erase the first one.
  So the recording gets a lead-in of `length - hop` silent samples, and starts count from the
  beginning of that. Silence also fills out the last chunks. Neither is in the output, and gaps are
  named by the recording's own sample numbers.
- **What is exact, when a filtered sample isn't a whole number?** It's written as a fraction.
- **Which formats?** The spec gives none, for the recording or for the workers. Both are lines of
  decimal integers, so that nothing is rounded on the way and a gap can be told from silence.

## Rules that must always hold
1. Chunks start at zero and step by exactly the hop, and no sample of my recording is left out.
2. The windows over every sample, even the first and the last, add up to the same constant. A window
   and hop for which they don't are refused.
3. Normalizing loses nothing: a filter that changes nothing gives me back exactly my recording.
4. Every chunk that is sent is either added into the output, once and in its own place, or reported
   as a gap with its exact sample range.
5. A sample in a gap never looks like a measurement: it is neither zero nor a partial sum.
6. A slow worker holds the stream back. Nothing is dropped for it, and memory doesn't grow with the
   length of the recording.
