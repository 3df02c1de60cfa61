# Embargoed package advisories

An HTTP service that publishes fix advisories for an operating system's packages.
