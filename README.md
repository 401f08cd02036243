# Hackathon Matching Pot

An HTTP service that shares a sponsor's prize pot among a hackathon's projects, by its attendees'
sealed pledges.
