# Jobs That Match Both Ways

A job broker on TCP, where both the posting and the subscriber set conditions.
