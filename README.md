# Commands for Absent Devices

An HTTP service that holds commands for rarely connected devices, and shortens each backlog when its
device checks in.
