# Mutual Aid Membership

An HTTP service for an iddir, a parish burial society. It works out which relatives each membership
covered on a given day.
