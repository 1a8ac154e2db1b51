# Could Both Have Led
Follows the logs of a small cluster, and says whether forbidden states, such as two leaders, could have coexisted. It goes by the order of messages, and never by timestamps.
