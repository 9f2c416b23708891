time,amount
2023-02-09T22:11Z,2.2
2023-02-10T06:09Z,4.1
2023-02-11T05:38Z,5
2023-02-14T05:53Z,2.2
2023-02-15,0
2023-02-16T16:20Z,4.3
2023-02-18T18:18Z,4.6
2023-02-19T06:26Z,5.7
2023-02-22T06:32Z,2.9
2023-02-23T16:06Z,6.5
2023-02-26T06:59Z,8.7
2023-03-01T06:21Z,2.5
2023-03-02T06:00Z,2.4
2023-03-04T05:29Z,4.3
2023-03-07T18:49Z,5
2023-03-08T16:13Z,3.9
2023-03-09T22:51Z,3.8
2023-03-11T17:41Z,6.3
2023-03-12T05:09Z,14.9
2023-03-13T06:53Z,4.2
2023-03-14T05:04Z,7
2023-03-15T17:23Z,3.4
2023-03-16T16:08Z,3.8
2023-03-18T06:19Z,5
2023-03-20T06:10Z,3.7
2023-03-22T17:05Z,7.4
2023-03-23T05:06Z,3.5
2023-03-24T18:25Z,5.5
2023-03-25T22:57Z,4.2
2023-03-26T18:04Z,8.1
2023-03-27T16:35Z,5.3
2023-03-29T18:01Z,5.2
2023-03-30T16:28Z,7.7
2023-03-31T17:36Z,5.6
2023-04-02T16:21Z,9.5
2023-04-04T05:30Z,4.7
2023-04-06,0
2023-04-18T17:00Z,4.9
2023-04-20T18:21Z,7.8
2023-04-22T16:29Z,4.4
2023-04-24,0
2023-04-25T18:07Z,3.4
2023-04-26T17:42Z,4.7
2023-04-28T06:33Z,3.8
2023-04-29T06:42Z,6.8
2023-05-01T18:27Z,3.6
2023-05-03T06:24Z,5.3
2023-05-04T06:31Z,5.6
2023-05-06T05:17Z,4.1
2023-05-07T06:53Z,13.8
2023-05-09T06:45Z,5.8
2023-05-11T22:38Z,5
2023-05-12T18:17Z,4.8
2023-05-13T05:41Z,3.6
2023-05-14T16:12Z,17
2023-05-15T06:50Z,5.2
2023-05-16T18:07Z,3.6
2023-05-17T22:23Z,3.1
2023-05-19T16:16Z,3
2023-05-20T18:02Z,6.5
2023-05-21T06:49Z,12
2023-05-23T16:54Z,2.7
2023-05-25T18:24Z,2.9
2023-05-26T05:24Z,2.6
2023-05-27T18:56Z,5.4
2023-05-28T06:41Z,13.6
2023-06-01T16:05Z,3.4
2023-06-06T16:58Z,2.1
2023-06-07T22:55Z,3.9
2023-06-08T06:43Z,5.1
2023-06-10T17:57Z,3.8
2023-06-11T16:37Z,16
2023-06-13T17:35Z,2.7
2023-06-14T17:32Z,4.5
2023-06-16T16:54Z,2.5
2023-06-18T06:36Z,16.2
2023-06-20T05:38Z,6.5
2023-06-21T16:34Z,4.4
2023-06-24T17:29Z,4.7
2023-06-25T06:15Z,22.1
2023-06-27T22:59Z,3.9
2023-06-29T06:08Z,5.7
2023-07-01T06:14Z,7.1
2023-07-02T06:39Z,12.2
2023-07-04T22:32Z,7.6
2023-07-06T18:26Z,5.2
2023-07-08T22:40Z,4.7
2023-07-09T17:39Z,14.3
2023-07-12T06:20Z,6.1
2023-07-13T22:12Z,5.8
2023-07-15T18:05Z,4.3
2023-07-16T16:34Z,20.3
2023-07-18T18:51Z,6.8
2023-07-19T22:23Z,5.8
2023-07-20T17:40Z,7.5
2023-07-22T05:01Z,5.2
2023-07-23T17:39Z,15.4
2023-07-25T22:10Z,5.5
2023-07-27T05:08Z,6.1
2023-07-29T17:22Z,4.1
2023-07-30T17:23Z,18.1
2023-07-31T06:26Z,4
2023-08-01T18:23Z,1.9
2023-08-02T17:50Z,5.4
2023-08-03T05:51Z,6
2023-08-06T06:51Z,15.9
2023-08-08T18:49Z,7.2
2023-08-09T06:56Z,5.9
2023-08-10T06:49Z,4.7
2023-08-12T06:30Z,6.3
2023-08-13T06:40Z,20.7
2023-08-14,0
2023-08-15T06:42Z,6.5
2023-08-16T06:34Z,4.8
2023-08-17T06:44Z,3.1
2023-08-18T16:36Z,4.9
2023-08-19T06:28Z,3
2023-08-20T05:48Z,9.3
2023-08-21T06:17Z,4.6
2023-08-23T17:36Z,5.7
2023-08-26T16:59Z,3
2023-08-29T17:03Z,1.5
2023-08-30T16:38Z,3.7
2023-08-31T17:18Z,5.2
2023-09-03T17:02Z,20.2
2023-09-05T05:57Z,5.7
2023-09-06T18:20Z,3.3
2023-09-07T06:27Z,6.6
2023-09-09,0
2023-09-10T06:52Z,16.4
2023-09-11T18:07Z,1.6
2023-09-12T22:03Z,4.5
2023-09-13T06:07Z,5.7
2023-09-14T17:16Z,6.5
2023-09-16T18:33Z,6.7
2023-09-17T06:15Z,15
2023-09-19T17:39Z,6.4
2023-09-21T06:40Z,4.9
2023-09-22T06:12Z,2.5
2023-09-24T18:03Z,14.5
2023-09-25T06:27Z,7.9
2023-09-26T06:04Z,6.6
2023-09-28T06:40Z,5.6
2023-09-30T06:53Z,4.2
2023-10-04T18:16Z,7.2
2023-10-05T22:38Z,6
2023-10-08T06:37Z,13.7
2023-10-09T05:27Z,5.9
2023-10-10T16:52Z,4.9
2023-10-13T06:31Z,5
2023-10-15T06:14Z,10.4
2023-10-17T17:38Z,7.6
2023-10-21T16:59Z,7.4
2023-10-22T22:23Z,9.9
2023-10-23T18:25Z,5.4
2023-10-24T06:51Z,6.3
2023-10-25T06:53Z,2.5
2023-10-26T16:56Z,5.8
2023-10-28T05:34Z,6.2
2023-10-29T22:51Z,10.7
2023-10-31T17:05Z,5.9
2023-11-01T06:05Z,5.4
2023-11-02T18:09Z,6.4
2023-11-03T18:14Z,6.3
2023-11-04T17:21Z,3.7
2023-11-16T18:10Z,4.6
2023-11-18T06:24Z,6.1
2023-11-19T05:30Z,7.9
2023-11-22T05:48Z,10.5
2023-11-23T05:20Z,2
2023-11-24T06:22Z,3.5
2023-11-25T17:32Z,5.9
2023-11-26T06:57Z,14.3
2023-11-30T06:42Z,5.4
2023-12-02T06:25Z,9.7
2023-12-03T16:33Z,14.2
2023-12-05,0
2023-12-09T22:10Z,4.5
2023-12-10T22:51Z,9.4
2023-12-14,0
2023-12-17T18:33Z,7.5
2023-12-18T18:37Z,3.5
2023-12-19T17:19Z,6
2023-12-20T18:05Z,6.2
2023-12-22T16:33Z,6.9
2023-12-23T06:19Z,10.5
2023-12-24T17:19Z,6.6
2023-12-26T18:25Z,6.7
2023-12-31T05:29Z,9.4
2024-01-07T05:21Z,9.7
2024-01-09T18:21Z,7.6
2024-01-11T18:45Z,5.1
2024-01-12T06:25Z,5.1
2024-01-13T05:14Z,2.8
2024-01-14T05:27Z,9.7
2024-01-20T18:20Z,7.9
2024-01-23T06:12Z,6.1
2024-01-24T16:13Z,5.3
2024-01-25T22:18Z,5.1
2024-01-27T17:14Z,6.4
2024-01-28T17:32Z,3.2
2024-01-29T17:45Z,4.6
2024-01-31,0
2024-02-02T16:36Z,1.5
2024-02-03T22:23Z,5.5
2024-02-04T05:28Z,10.2
2024-02-08T22:21Z,11.3
2024-02-13T17:51Z,2.5
2024-02-14T18:08Z,7.3
2024-02-15T18:54Z,6.3
2024-02-18T06:33Z,10.7
2024-02-20T17:08Z,8.2
2024-02-21T18:50Z,4.3
2024-02-22T18:50Z,5.3
2024-02-23T16:22Z,8.8
2024-02-24T17:58Z,5.3
2024-02-29T17:21Z,1.9
2024-03-03T18:39Z,7.7
2024-03-05T17:56Z,6.1
2024-03-06T05:54Z,4.3
2024-03-07T05:30Z,4
2024-03-09T06:42Z,6.1
2024-03-10T18:55Z,10.9
2024-03-12T22:10Z,6.9
2024-03-13T05:06Z,6.1
2024-03-14T06:07Z,3.4
2024-03-16T05:20Z,5.2
2024-03-17T16:57Z,16.5
2024-03-19T06:01Z,5.6
2024-03-20T06:19Z,4.7
2024-03-21T22:30Z,8.4
2024-03-24T06:53Z,16.5
2024-03-26T17:12Z,4
2024-03-31T16:45Z,8
2024-04-03T05:45Z,8.3
2024-04-06T06:23Z,10
2024-04-08T06:42Z,1.5
2024-04-09T06:40Z,5.7
2024-04-11T05:00Z,7
2024-04-13T22:36Z,5.9
2024-04-14T06:11Z,11.9
2024-04-17,0
2024-04-20,0
2024-04-26,0
2024-04-27,0
2024-04-28,0
2024-05-01,0
2024-05-03,0
2024-05-06,0
2024-05-07,0
2024-05-08,0
2024-05-12,0
2024-05-13T06:27Z,10
2024-05-14T17:49Z,5.2
2024-05-15T17:31Z,9.3
2024-05-16T06:15Z,7
2024-05-17T18:42Z,5.2
2024-05-19T06:45Z,12.2
2024-05-20,0
2024-05-21T22:38Z,7.6
2024-05-23T06:26Z,6.5
2024-05-25T06:30Z,5.9
2024-05-26T18:48Z,17.8
2024-05-28T05:35Z,6.8
2024-05-30T17:13Z,6.8
2024-05-31T16:37Z,8.4
2024-06-01T18:58Z,8.4
2024-06-02T17:59Z,18.7
2024-06-04T22:03Z,7.7
2024-06-05T06:15Z,4.7
2024-06-06T06:25Z,5.3
2024-06-07T16:48Z,6.1
2024-06-08T18:11Z,1.5
2024-06-09T06:34Z,22.9
2024-06-11T05:33Z,5.4
2024-06-12T06:32Z,7.9
2024-06-13T06:06Z,9.7
2024-06-16T18:53Z,13.9
2024-06-17,0
2024-06-18T16:20Z,5.9
2024-06-19T17:42Z,7.2
2024-06-20T05:12Z,5.3
2024-06-21T17:08Z,7.6
2024-06-22T17:44Z,5.7
2024-06-23T18:35Z,23.4
2024-06-24T06:56Z,6.1
2024-06-25T06:34Z,3.3
2024-06-27T06:23Z,7.7
2024-06-29T05:47Z,5.4
2024-06-30T18:19Z,9.2
2024-07-01,0
2024-07-03T05:49Z,5
2024-07-06T16:59Z,6.1
2024-07-07T16:45Z,19.8
2024-07-08T16:49Z,8
2024-07-09T18:45Z,8.7
2024-07-10T16:51Z,8.5
2024-07-11T17:16Z,7.9
2024-07-13T06:58Z,9
2024-07-14T16:17Z,19.5
2024-07-15T16:46Z,3.7
2024-07-16T06:04Z,6.8
2024-07-17T17:19Z,3.9
2024-07-18T18:56Z,10.7
2024-07-19T06:01Z,3.6
2024-07-20T06:49Z,7.4
2024-07-21T17:26Z,25.5
2024-07-22T05:53Z,7.6
2024-07-23T16:02Z,1.5
2024-07-25T16:23Z,8.7
2024-07-26,0
2024-07-27T06:15Z,6.6
2024-07-28T17:25Z,23.1
2024-07-29T22:35Z,2.5
2024-07-30T22:35Z,5.5
2024-08-02T06:44Z,11
2024-08-03T06:12Z,7.3
2024-08-04T16:51Z,23
2024-08-06T18:42Z,9.6
2024-08-07T06:45Z,7
2024-08-08T17:47Z,8.6
2024-08-09T05:56Z,7.7
2024-08-10T05:54Z,7.2
2024-08-11T06:39Z,19.5
2024-08-13T06:25Z,4.2
2024-08-14T18:40Z,7.5
2024-08-15T18:43Z,4.6
2024-08-18T18:08Z,13.2
2024-08-20T06:12Z,5.9
2024-08-21T06:00Z,6.1
2024-08-22T18:50Z,5.4
2024-08-24T16:24Z,4
2024-08-26T18:07Z,8.6
2024-08-28T16:21Z,2.8
2024-08-31T16:51Z,5.9
2024-09-01T18:39Z,15.7
2024-09-03T18:44Z,5.6
2024-09-04T16:11Z,6
2024-09-07T06:20Z,11.7
2024-09-10T06:23Z,6.6
2024-09-11T17:03Z,7.9
2024-09-12T18:05Z,11.1
2024-09-13T06:30Z,7.2
2024-09-14T16:30Z,8.8
2024-09-15T06:51Z,1.7
2024-09-17T06:17Z,3.7
2024-09-18T06:55Z,4
2024-09-19T18:03Z,8.1
2024-09-20T05:10Z,4.1
2024-09-21T05:48Z,6.2
2024-09-22T05:32Z,13.3
2024-09-24T06:51Z,4.3
2024-09-25T18:31Z,10.2
2024-09-26T22:51Z,8.6
2024-09-29T06:57Z,7.7
2024-09-30,0
2024-10-01T06:32Z,7.4
2024-10-03T18:28Z,9.5
2024-10-06T06:03Z,12
2024-10-08T06:22Z,10.6
2024-10-09T16:01Z,8.6
2024-10-10T17:03Z,8.9
2024-10-12T06:20Z,8.7
2024-10-13T17:06Z,14.6
2024-10-15T22:45Z,9.8
2024-10-17T16:58Z,6.1
2024-10-19T18:42Z,8.6
2024-10-20T18:03Z,14.8
2024-10-21T22:45Z,3.4
2024-10-22T17:36Z,3.8
2024-10-27T05:33Z,13.3
2024-10-29T17:03Z,7
2024-10-31T06:12Z,11.3
2024-11-02T22:08Z,7.1
2024-11-04T22:09Z,9.4
2024-11-07T22:02Z,12.5
2024-11-10T06:41Z,15.4
2024-11-11T05:35Z,6.1
2024-11-12T05:51Z,7.5
2024-11-13,0
2024-11-15T06:51Z,2.2
2024-11-16T06:55Z,7.9
2024-11-17T06:07Z,13.8
2024-11-19T16:04Z,6.2
2024-11-20T18:13Z,4.8
2024-11-21T06:35Z,4.8
2024-11-23T06:44Z,13.1
2024-11-24T17:13Z,10.6
2024-11-26T18:37Z,5.9
2024-11-28T06:19Z,10.6
2024-11-29T05:44Z,6.1
2024-11-30T22:26Z,6.4
2024-12-01T05:40Z,5
2024-12-04T17:45Z,8.2
2024-12-05T16:37Z,8.2
2024-12-06T22:05Z,11.1
2024-12-07T16:14Z,11.1
2024-12-08T17:14Z,7.5
2024-12-09T05:23Z,10.2
2024-12-10T06:18Z,6.9
2024-12-11T05:43Z,10.1
2024-12-12T17:57Z,9.9
2024-12-13T16:26Z,7.7
2024-12-14T22:37Z,11.7
2024-12-15T18:06Z,16.2
2024-12-16T05:23Z,8.6
2024-12-17T17:42Z,11.9
2024-12-18T22:01Z,12.2
2024-12-19T06:30Z,7.2
2024-12-20T16:42Z,8.9
2024-12-21T05:14Z,10.2
2024-12-22T22:14Z,15.1
2024-12-23T18:07Z,7.4
2024-12-24T16:50Z,10.1
2024-12-25T06:33Z,8.7
2024-12-26T06:32Z,8.1
2024-12-27T18:50Z,9.9
2024-12-28T17:50Z,9.4
2024-12-29T06:42Z,15.8
2024-12-30T05:27Z,7
2024-12-31T05:23Z,3.1
2025-01-01T05:06Z,12.7
2025-01-02T17:35Z,5.7
2025-01-03T06:32Z,11.1
2025-01-04T05:36Z,10.5
2025-01-05T06:18Z,9.3
2025-01-06T06:15Z,4.9
2025-01-07T17:28Z,1.5
2025-01-08T05:29Z,9.2
2025-01-09T17:09Z,11.4
2025-01-10T17:33Z,4.8
2025-01-11T18:07Z,2.7
2025-01-12T05:14Z,5.5
2025-01-13T18:24Z,9.4
2025-01-14T17:39Z,3.7
2025-01-15T17:41Z,9.3
2025-01-16T22:02Z,9
2025-01-17T17:07Z,7.1
2025-01-18T16:21Z,9.4
2025-01-19T17:08Z,14.6
2025-01-20T17:59Z,15.6
2025-01-21T18:38Z,5.9
2025-01-22T06:05Z,9
2025-01-23T16:21Z,5.2
2025-01-24,0
2025-01-25,0
2025-01-26T17:20Z,12.1
2025-01-28T16:14Z,6.1
2025-02-02T17:44Z,14
2025-02-05T22:22Z,4.5
2025-02-06T05:13Z,7.8
2025-02-11T06:02Z,12.7
2025-02-12T22:09Z,7.2
2025-02-14T17:05Z,7.8
2025-02-16T05:39Z,11.2
2025-02-18T16:21Z,12.1
2025-02-23T16:51Z,13
2025-02-24T05:53Z,6
2025-02-25T22:22Z,11.8
2025-02-27T18:35Z,9.5
2025-02-28T22:13Z,9.4
2025-03-01T05:09Z,7.2
2025-03-03T16:59Z,9.2
2025-03-04T16:27Z,5
2025-03-09T06:41Z,5.3
2025-03-11T22:29Z,5.2
2025-03-12T17:09Z,10.2
2025-03-13T18:31Z,10.3
2025-03-14T06:22Z,7.6
2025-03-16T16:15Z,21.7
2025-03-18T17:11Z,9.9
2025-03-20T22:39Z,6
2025-03-21T06:32Z,8.1
2025-03-22,0
2025-03-23T06:31Z,9.8
2025-03-24T22:22Z,6.5
2025-03-27T05:10Z,4.3
2025-03-30T06:06Z,14.2
2025-04-01T06:07Z,10.7
2025-04-02T05:11Z,4.5
2025-04-03T06:35Z,7.9
2025-04-04T16:04Z,10.3
2025-04-05T17:09Z,7.5
2025-04-08T17:51Z,10.2
2025-04-12T22:34Z,10.4
2025-04-13T16:43Z,15.1
2025-04-17T18:47Z,9.3
2025-04-18T05:06Z,7.6
2025-04-20T06:03Z,14.3
2025-04-22T16:36Z,10
2025-04-23T22:58Z,14.1
2025-04-24T05:27Z,3.7
2025-04-26T06:56Z,6.1
2025-04-27T16:08Z,23.3
2025-04-29T17:05Z,1.5
2025-04-30T06:16Z,5.4
2025-05-01T17:55Z,6.1
2025-05-03,0
2025-05-04T17:43Z,6.1
2025-05-06T06:58Z,10.3
2025-05-07T05:19Z,12.2
2025-05-09T18:38Z,13.1
2025-05-10T17:49Z,9.1
2025-05-11T05:50Z,19.5
2025-05-12T16:53Z,8
2025-05-13T16:00Z,6.9
2025-05-15T06:33Z,9.6
2025-05-17T16:11Z,4.3
2025-05-18T06:16Z,8.7
2025-05-22T05:11Z,4.8
2025-05-23,0
2025-05-24T18:46Z,6.4
2025-05-25T05:05Z,25
2025-05-27T05:26Z,8.5
2025-05-28T05:58Z,10.7
2025-05-29T22:24Z,11.2
2025-05-31T06:24Z,9
2025-06-02,0
2025-06-04T05:24Z,16.6
2025-06-06T16:14Z,9.5
2025-06-10T06:44Z,8.7
2025-06-12T06:46Z,10.9
2025-06-13T06:09Z,7.1
2025-06-15T06:20Z,20.5
2025-06-16T05:17Z,8.8
2025-06-17T22:51Z,4.6
2025-06-18T05:05Z,7.2
2025-06-19T22:59Z,14.2
2025-06-21T06:40Z,8.7
2025-06-22T17:29Z,18.7
2025-06-24T05:12Z,12.8
2025-06-25T16:48Z,4
2025-06-26T17:03Z,8.9
2025-06-27T22:13Z,10.7
2025-06-28,0
2025-06-29T16:39Z,24.1
2025-07-01T05:21Z,10.4
2025-07-02T17:35Z,8.3
2025-07-03T06:10Z,4.2
2025-07-05T16:27Z,8.7
2025-07-06T16:14Z,16.5
2025-07-09T17:58Z,8.7
2025-07-10T06:35Z,10.2
2025-07-13T18:00Z,31.9
2025-07-15T16:43Z,11
2025-07-16T16:25Z,6.5
2025-07-17T16:03Z,4.6
2025-07-18T16:40Z,6.3
2025-07-19T06:34Z,3.4
2025-07-20T05:17Z,8.6
2025-07-23T16:22Z,10.7
2025-07-24T05:31Z,6.2
2025-07-26T06:41Z,6.4
2025-07-27T22:28Z,15.5
2025-08-01T06:02Z,9
2025-08-02,0
2025-08-03T06:30Z,17
2025-08-06,0
2025-08-07T22:24Z,14.1
2025-08-08T06:39Z,13
2025-08-09T17:41Z,8.5
2025-08-10T18:42Z,2.9
2025-08-11T22:48Z,11.2
2025-08-14T16:45Z,4.6
2025-08-15,0
2025-08-16T18:39Z,8.6
2025-08-17T18:09Z,17.2
2025-08-19T18:49Z,9.6
2025-08-22T17:39Z,11.7
2025-08-23T05:17Z,7.1
2025-08-24T16:04Z,21.8
2025-08-25T16:48Z,10.3
2025-08-26T06:18Z,5.5
2025-08-27T06:25Z,6.3
2025-08-28T05:22Z,7.1
2025-08-29T17:26Z,11.5
2025-08-30T06:50Z,3.9
2025-08-31T16:30Z,24
2025-09-02T18:59Z,7.7
2025-09-04T17:05Z,1.5
2025-09-05T22:03Z,5.6
2025-09-06T22:46Z,11
2025-09-07T06:17Z,35.2
2025-09-09T05:30Z,5.2
2025-09-10T06:56Z,8.8
2025-09-12T22:08Z,4.3
2025-09-14T06:25Z,21.8
2025-09-17T17:30Z,6.1
2025-09-18T16:04Z,7.2
2025-09-20T18:31Z,8.6
2025-09-21T07:15Z,42.2
2025-09-23T06:19Z,10
2025-09-24T17:26Z,10.3
2025-09-26T05:50Z,4.3
2025-09-27T18:27Z,7.8
2025-09-28T16:20Z,22.6
2025-09-29T17:49Z,13.6
2025-09-30T18:30Z,8.9
2025-10-02T22:50Z,6.6
2025-10-04T06:18Z,5.1
2025-10-05T18:29Z,12.4
2025-10-07T22:05Z,5.8
2025-10-09T16:22Z,7.9
2025-10-11T06:55Z,7.6
2025-10-12T16:03Z,21.1
2025-10-13,0
2025-10-14T18:25Z,8
2025-10-15T06:47Z,12.4
2025-10-16T16:16Z,7.4
2025-10-17T06:01Z,6.9
2025-10-18T22:37Z,5.5
2025-10-19T06:48Z,15.1
2025-10-21T06:59Z,1.5
2025-10-25T17:35Z,5.6
2025-10-29T18:10Z,6.2
2025-11-01T06:25Z,7.5
2025-11-02T06:50Z,15.5
2025-11-05T22:01Z,8.9
2025-11-08T22:18Z,8.8
2025-11-11T16:44Z,9.4
2025-11-12T16:58Z,6.7
2025-11-15T06:41Z,8.7
