// Spreads sensors' readings among their neighbors in ever larger XOR mixtures, so that many survive
// when sensors are destroyed. The method is from "Growth Codes: Maximizing Sensor Network Data
// Persistence", by Kamra, Misra, Feldman and Rubenstein (SIGCOMM 2006).

pub module

import ./base
import ./fire
import ./frame
import ./network
import ./node
import ./packet
import ./plantation
import ./schedule
import ./simulation

pub const max_degree = packet.max_degree
pub const max_frame_size = frame.max_frame_size
pub const max_sensors = packet.max_sensors

pub type BadFrame = frame.BadFrame
pub type Base = base.Base
pub type Degree = packet.Degree
pub type Fire = fire.Fire
pub type Frame = frame.Frame
pub type LastReadings = network.LastReadings
pub type LastReadingsReport = simulation.LastReadingsReport
pub type Measurement = base.Measurement
pub type Network = network.Network
pub type Node = node.Node
pub type Packet = packet.Packet
pub type Place = plantation.Place
pub type Plantation = plantation.Plantation
pub type Reading = packet.Reading
pub type Refusal = base.Refusal
pub type Report = simulation.Report
pub type Round = packet.Round
pub type Schedule = schedule.Schedule
pub type SensorCount = packet.SensorCount
pub type SensorId = packet.SensorId
pub type Settings = simulation.Settings
pub type Simulation = simulation.Simulation
pub type SlotCount = node.SlotCount
pub type StaleRound = node.StaleRound
pub type Tally = network.Tally
