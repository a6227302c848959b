# Paired Terms

An HTTP service that checks a bill's English and French drafts against the term pairings in published laws, and then releases both versions together.
