# Live Take to Perfect Master

A UDP server that receives a rough live recording, and then collects the lost packets and the fine detail until the kept takes are exact.
