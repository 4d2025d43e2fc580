# Fleet vehicle swap quotes

An HTTP service that quotes adding and removing fleet vehicles in the middle of a policy's term.
