# blazon

Reads blazons, the descriptions of coats of arms, and tells whether two of them mean the same shield.
