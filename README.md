# Volunteer pass decode service

Amateur ground stations upload their recordings of satellite passes. The service decodes them in the background, and credits each unique frame to the station that heard it first.
